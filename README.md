# slowruns

Repeats a short command thousands of times on Linux, and explains its slowest runs.
