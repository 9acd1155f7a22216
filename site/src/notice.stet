// Says so when something that was saved couldn't be read.
