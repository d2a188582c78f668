// Reads a version's samples, which are stored with it and with the versions before it.
//
// The versions' covers say which times each of them decides. From those, a `Walk` lays out one
// stretch of a window at a time, and reads that layout in batches.
part proofs/version_reader

import error
import ./access { Viewer }
import ./blocks { has_or_is_full }
import ./layers { is_in_piece, source_among }
import ./layout { Layout, Piece, ends_per_stretch, latest_at, seams_at, stretches_of }
import ./samples { Cover, Sample, Span, includes, strictly_increase }
import ./state { SeriesId, State }
import ./stored { Versions, cover_of, has_sample, is_at, is_before, source_of }

// How much a walk holds at once: the samples in a batch, and the ends of spans in a stretch.
pub data Sizes { batch: Size = 10_000, stretch: Size = ends_per_stretch }

// A window of one version. A version never changes, so each batch can be read from a later state
// than the last, with no snapshot.
pub type Walk { series: SeriesId, covers: List<Cover>, stretches: List<Span>, batch_size: Size }

// Fails with 404 if there's no such version.
pub fn Walk.new(
  state: State,
  viewer: Viewer,
  series: SeriesId,
  number: Int,
  window: Span,
  sizes: Sizes = Sizes {},
) -> Walk {
  covers = covers_of(state, viewer, series, number)
  stretches = stretches_of(covers, window, sizes.stretch)
  Walk { series, covers, stretches, batch_size: sizes.batch }
}

// Passes `visit` the samples in order, in one or more batches, any of which may be empty. The other
// two functions call the methods of the same names, so that a request can choose where those run.
pub fn Walk.each_batch<E>(
  self,
  lay_out: fn(Span) -> Layout fails E,
  read_batch: fn(Layout, Span) -> Batch fails E,
  visit: fn([Sample]) fails E,
) fails E {
  for stretch in @stretches {
    layout = lay_out(stretch)
    var unread: Span? = stretch
    while unread is some(rest) {
      batch = read_batch(layout, rest)
      visit(batch.samples)
      unread = batch.rest
    }
  }
}

pub fn Walk.lay_out(self, stretch: Span) -> Layout { Layout.of(@covers, stretch) }

pub fn Walk.read_batch(self, state: State, viewer: Viewer, layout: Layout, rest: Span) -> Batch {
  first_batch(state, viewer, @series, layout, rest, @batch_size)
}

// ## Covers

// Whether these are the covers of some versions up to this one, in order, including all that reach
// into the window.
pub spec fn are_sources(
  covers: [Cover],
  versions: Versions,
  series: SeriesId,
  number: Int,
  window: Span,
) -> Bool {
  (every i, cover in covers {
    cover.version <= number
      and identical(cover_of(versions, series, cover.version), some(cover))
      and every j in i + 1..covers.size { cover.version < covers[j].version }
  })
    and every version: Int, time: Int {
      if version <= number
          and window.has(time)
          and cover_of(versions, series, version) is some(cover)
          and cover.has(time) {
        any other in covers { other.version == version }
      }
    }
}

// Whether the pieces take each time in the window from the same dump as this version does, and have
// no other times.
pub spec fn are_layout_of(
  pieces: [Piece],
  state: State,
  series: SeriesId,
  number: Int,
  window: Span,
) -> Bool {
  layout.are_division_of(pieces, window) and every piece in pieces {
    every time: Int {
      if piece.span.has(time) {
        source_among(state.blocks, series, piece.version, piece.seams, time)
          == source_of(state, series, number, time)
      }
    }
  }
}

// Returns what a version's dumps cover, from version 1. Fails with 404 if there's no such version.
pub fn covers_of(state: State, viewer: Viewer, series: SeriesId, number: Int) -> List<Cover> {
  claim fails == (state.versions.row((series, number)) is none)
  claim if succeeds and stored.is_sound(state) {
    every window: Span { are_sources(result, state.versions, series, number, window) }
  }

  if not state.versions.has((series, number)) { fail error.not_found() }
  covers_through(state.versions, viewer, series, number)
}

fn covers_through(
  versions: Versions,
  viewer: Viewer,
  series: SeriesId,
  number: Int,
) -> List<Cover> {
  claim if stored.are_numbered(versions, series) and versions.row((series, number)) is not none {
    result.size == number
      and every at, cover in result { cover_of(versions, series, at + 1) == cover }
  }

  spec is_sound =
    stored.are_numbered(versions, series) and versions.row((series, number)) is not none
  rows = versions.all().under(series).through((series, number))
  prove every key: (SeriesId, Int) {
    identical(
      rows.rows_left().get(key),
      if key.0 == series and key.1 <= number { versions.row(key) } else { none },
    )
  } by {
    is_under(series, key)
    orders_by_number(series, number, key.1)
  }

  var covers = List<Cover>()
  for row in rows {
    invariant if is_sound { covers.size <= number }
    invariant if is_sound {
      every at, cover in covers { cover_of(versions, series, at + 1) == cover }
    }

    invariant if is_sound {
      every key: (SeriesId, Int) {
        (_rest.rows_left().get(key) is not none)
          == (key.0 == series and covers.size < key.1 <= number)
      }
    }

    prove if is_sound {
      versions.row((series, covers.size + 1)) is not none and row.key().1 == covers.size + 1
    }

    saved = row.value()
    covers.push(viewer.open(saved).cover(covers.size + 1))
  }

  covers
}

// ## Samples

// `rest` is what's left of the window, and is none if it has no more samples.
pub data Batch { samples: List<Sample>, rest: Span? }

// Returns a version's first `size` samples in the window, given its layout.
fn first_batch(
  state: State,
  viewer: Viewer,
  series: SeriesId,
  layout: Layout,
  window: Span,
  size: Size,
) -> Batch {
  require size > 0

  // The samples are in order. They're all that the version has in the window up to `rest`, and no
  // others.
  claim every number: Int, whole: Span {
    if stored.is_sound(state)
        and are_layout_of(layout.pieces, state, series, number, whole)
        and whole.has(window.first)
        and whole.has(window.last) {
      strictly_increase(result.samples) and every sample: Sample {
        is_left = result.rest is some(rest) and rest.has(sample.time)
        includes(result.samples, sample)
          == (window.has(sample.time) and not is_left and has_sample(state, series, number, sample))
      }
    }
  }

  // The next batch carries on from this one, and a download comes to an end.
  claim if stored.is_sound(state) and result.rest is some(rest) {
    window.first < rest.first and rest.last == window.last and result.samples.size == size
  }

  pieces = layout.within(window)
  var samples = first_samples(state, viewer, series, pieces, size + 1)
  prove every number: Int, sample: Sample {
    if are_layout_of(pieces, state, series, number, window) {
      is_in_pieces(state, series, pieces, sample)
        == (window.has(sample.time) and has_sample(state, series, number, sample))
    }
  } by {
    pieces_have_its_samples(pieces, state, series, number, window, sample)
  }

  prove if stored.is_sound(state) and samples.size > size {
    window.first <= samples[0].time < samples[size].time
  }

  rest = samples.get(size).map(next => Span { ..window, first: next.time })
  samples.truncate(size)
  Batch { samples, rest }
}

pub spec fn is_in_pieces(state: State, series: SeriesId, pieces: [Piece], sample: Sample) -> Bool {
  any piece in pieces { is_in_piece(state.blocks, series, piece, sample) }
}

// Returns the pieces' samples in order, up to `limit` of them.
pub fn first_samples(
  state: State,
  viewer: Viewer,
  series: SeriesId,
  pieces: [Piece],
  limit: Size,
) -> List<Sample> {
  claim result.size <= limit
  claim if stored.blocks_are_in_order(state.blocks) and layout.are_in_order(pieces) {
    strictly_increase(result)
      and (every sample in result { is_in_pieces(state, series, pieces, sample) })
      and every sample: Sample {
        if is_in_pieces(state, series, pieces, sample) { has_or_is_full(result, limit, sample) }
      }
  }

  spec is_sound = stored.blocks_are_in_order(state.blocks) and layout.are_in_order(pieces)
  var found = List<Sample>()
  for at, piece in pieces {
    invariant if is_sound {
      every sample in found {
        is_in_pieces(state, series, pieces, sample)
          and at > 0
          and sample.time <= pieces[at - 1].span.last
      }
    }

    if found.size == limit { break }
    found.append(layers.first_in_piece(state.blocks, viewer, series, piece, limit - found.size))
  }

  found
}
