// Long work is saved in several changes, so that other writers don't wait for all of it.

// How many copies one change releases or withdraws. But a reader's thread is always withdrawn in
// one, however long it is.
pub const max_batch_size = 1_000

// Whether a change has finished its request, or did one batch and has to be run again.
pub type Progress<T> = done(T) | run_again
