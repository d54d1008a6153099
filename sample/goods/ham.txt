Pork, salt.
