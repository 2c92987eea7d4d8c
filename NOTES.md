# Notes

## Open questions
- **Who may drive the press?** The spec names no users. There is one press, and anyone who can reach its port may use it, as with an instrument on a lab's own network.
- **Should a test stop when its client disconnects?** It goes on, so that a long creep test outlives a dropped connection. The force limit still protects the press.
- **What is the threshold a share of?** It's taken as a percentage of the test's highest force so far.

## Rules that must always hold
1. Once the force is over the limit, the press goes no further down until I reset it.
2. I can always back the press off, even when it's overloaded or in the middle of a test.
3. A dip smaller than the threshold that I chose is never called a collapse. Nor is force that I took off myself.
4. When my carton does lose that much of its strength, the test ends there.
5. I get my samples in order, and I'm told exactly how many I lost to a full buffer.
6. The deflection that I'm given is the carton's, without the press's own flex.
7. A dent never comes out of a carton.
