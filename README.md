# accrete

A schema that grows safely as unfamiliar records arrive.
