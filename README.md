# Hub dump realignment service

An HTTP service that turns labs' raw hub dumps into aligned, versioned series. See SPEC.md.
