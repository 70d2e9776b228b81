date,member,owner,last_address,since,amount
