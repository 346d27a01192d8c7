apple
apricot
