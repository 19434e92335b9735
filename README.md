# wastebasket

One trash folder that cleanup scripts, patrons and a purger can use at the same time.
