soup
