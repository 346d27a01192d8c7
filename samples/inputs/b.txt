banana
blueberry
