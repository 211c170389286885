// Questions a garage's fee function, to rebuild its price table and find its oddities.
