# Did the Queue Behave

`behave` checks whether overlapping calls on queues, sets and registers could have happened one at
a time.
