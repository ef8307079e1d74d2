procedure Ship an order
  read the order and look up the customer's delivery address
  if everything in stock?
    for each item
      pack it
  else
    repeat
      call the supplier
    until someone answers
    return "delayed"
  send the invoice
