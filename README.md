# stains

Ages a wall with drips that dissolve, carry and deposit your substances.
