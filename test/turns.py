"""Scripts run side by side, and one that keeps a processor busy would crowd out a planted timer."""
import fcntl
import os

LOCK = open(os.environ["PROGRAM"], "rb")


def share_the_machine():
    fcntl.flock(LOCK, fcntl.LOCK_SH)


def have_it_alone():
    fcntl.flock(LOCK, fcntl.LOCK_EX)
