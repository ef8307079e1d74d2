+-------------------------------------+
| find the order that the customer    |
| has sent back                       |
+-------------------------------------+
|\          within 30 days?          /|
| no  \                         / yes |
+------------------+---+--------------+
| return "late"    |   | ask the bank |
+------------------+   +--------------+
| send an apology  | until it agrees  |
+------------------+------------------+
| for each item                       |
|   +---------------------------------+
|   | put it back in stock            |
+---+---------------------------------+
