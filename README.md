# stuck
A simulated heap of tasks, channels, locks and objects, whose collector finds the tasks that are stuck forever.
