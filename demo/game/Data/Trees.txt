green trees
