# deferred
Lets urgent state updates appear ahead of earlier, slower ones across many cells, while the final state still honors the order in which they were issued.
