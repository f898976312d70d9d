# Growing Heap Detective

Replays an allocation trace, and follows steady growth back to the container responsible.
