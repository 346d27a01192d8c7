cherry
cranberry
