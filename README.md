# Training radar track builder

A server that joins unlabeled plots from simulated radars into aircraft tracks, for a training
console to poll.
