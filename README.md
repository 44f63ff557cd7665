# cavescan

A Stet package that codes a laser scanner's sweep in few bytes. SPEC.md describes it.
