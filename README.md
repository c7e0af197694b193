# lazypath

Finds a shortest path while asking the caller to check as few edges as it can, for graphs where
learning an edge's true cost is expensive.
