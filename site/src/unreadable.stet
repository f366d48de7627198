// Offers each table that the browser has saved, but that can't be read.
