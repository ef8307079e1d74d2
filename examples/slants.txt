Pointed
+-------------+
|\   paid?   /|
|  \       /  |
|    \   /    |
| T    V    F |
+------+------+
| ship | wait |
+------+------+

Flat
+-------------------+
|\___   paid?   ___/|
|    \_________/    |
|   no    |   yes   |
+---------+---------+
| wait    | ship    |
+---------+---------+

Compact
┌───────────────────┐
│ yes ╲ paid? ╱ no  │
├─────────┬─────────┤
│ ship    │ wait    │
└─────────┴─────────┘
