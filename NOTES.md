# Notes

## Open questions about the spec
- **May the launcher say that recording failed?** The spec says that commands keep their usual
  output. So it warns only when standard error is a terminal, and never into a file or a pipe.
- **If one of several overlapping runs was seen writing a file, are the others still candidates?**
  They're named beside it, but become candidates only if there's a sign of a second writer.

## Rules that must always hold
1. My command's output, signals and exit status are what they'd be without the recorder, even when
   recording fails.
2. When overlapping runs could each have made a file, I'm told of all of them.
3. A doubt about a file shows on everything that was derived from it.
4. A file that changed during a gap never keeps its old explanation, and every gap is on record.
5. When I correct an input, every result that's known to come from it is listed as stale, however
   many steps away it is.
6. A file keeps its explanation when it's renamed, and loses it when it's overwritten.
7. No run is named as a file's maker or reader without the evidence for that.
