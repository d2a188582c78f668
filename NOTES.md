# Notes

## Open questions
- **What does a dump look like?** The spec gives no format, so README.md defines a plain text one.
  Real hubs may need a converter.
- **Is drift a straight line?** It's taken to be one line for each dump. A clock that changes its
  rate within a dump by more than the tolerance allows fails, and has to be sent in shorter dumps.
- **Which pulse "misses" when no line fits them all?** That depends on the line. If leaving out one
  pulse lets all the others fit, it's that one, or of several such, the one whose absence leaves the
  closest fit. Otherwise it's the first that can't be fitted together with those before it.
- **Who may start a lab?** Anyone who can reach the service may sign up and start one.

## Rules that must always hold
1. A re-upload changes none of my samples outside the span that it covers.
2. A version that I could read once always reads the same, and its raw dump is kept.
3. Times in a series strictly increase, so none appears twice.
4. Either every sync pulse ends up within my tolerance, or I'm told the first that misses and no
   version is written.
5. A dump that was accepted is processed exactly once, in the order I sent it, even after a crash.
6. Another lab's backlog doesn't hold up my dump.
7. Nobody outside my lab can see or change its data.
