"""Scripts run side by side, and one that keeps a processor busy would crowd out a planted timer.

So each such script begins with one of these calls, which holds until the script ends.
"""
import fcntl
import os

import program


def share_the_machine():
    fcntl.flock(os.open(program.PATH, os.O_RDONLY), fcntl.LOCK_SH)


def have_it_alone():
    fcntl.flock(os.open(program.PATH, os.O_RDONLY), fcntl.LOCK_EX)
