# chordal

Recognizes chordal graphs, and uses their structure to solve coloring, clique and independent-set
problems exactly. SPEC.md describes it, and NOTES.md has the rules that it keeps.
