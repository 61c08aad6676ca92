# Benefits portal waiting room

A worker that admits waiting applicants at the pace a struggling portal can bear.
