# pairq

A TCP queue of bandwidth tests between pairs of sites. SPEC.md describes it.
