procedure Ship an order
+------------------------------------------------+
| read the order and look up the customer's      |
| delivery address                               |
+------------------------------------------------+
|\             everything in stock?             /|
| \_________________   ________________________/ |
| yes               \ /                       no |
+--------------------+--+------------------------+
| for each item      |  | call the supplier      |
|   +----------------+  +------------------------+
|   | pack it        | until someone answers     |
|   |                +---------------------------+
|   |                | return "delayed"          |
+---+----------------+---------------------------+
| send the invoice                               |
+------------------------------------------------+
