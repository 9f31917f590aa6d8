"""Makes up sessions, and has the built program, $PROGRAM, report them."""
import dataclasses
import random
import typing

from program import beats_in, report, runs_in

HEADER = (
    "run,group,beat,started_us,elapsed_us,cpu_us,exit_code,signal,command_wait_us,launcher_wait_us,"
    "machine_cpu_stall_us,minor_faults,major_faults,disk_read_kib,disk_written_kib,"
    "machine_disk_stall_us\n"
)


@dataclasses.dataclass
class Plan:
    """Times are in microseconds. A cost is worked out from random numbers and the tick's number."""

    typical: int = 1000
    spread: int = 50
    noise: float = 0  # the share of runs that are slow at random
    noise_cost: typing.Callable = lambda rng: rng.randrange(300, 700)
    period: int = 0  # of a timer
    drift: int = 0  # how far each of its gaps may be off
    calm: int = 0  # no run is slow at random if it starts this near to one of its ticks
    every: int = 0  # a period in runs
    stretch: range = range(1)  # which runs of each such period are slowed
    cost: typing.Callable = lambda rng, tick: 500

    def write(self, count, seed=0):
        """Writes runs.csv, and returns the indexes of the runs that a tick slowed."""
        rng, now, due, ticks, planted = random.Random(seed), 0, self.period, 0, []
        with open("runs.csv", "w") as file:
            file.write(HEADER)
            for index in range(count):
                took, lost = self.typical + rng.randrange(self.spread), 0
                is_calm = min(abs(due - now), abs(due - self.period - now)) < self.calm
                if rng.random() < self.noise and not is_calm:
                    took += self.noise_cost(rng)
                if self.every and index % self.every in self.stretch:
                    lost += self.cost(rng, index // self.every)
                if self.period and due < now + took:
                    ticks += 1
                    lost += self.cost(rng, ticks)
                    due += self.period + (rng.randint(-self.drift, self.drift) if self.drift else 0)
                if lost:
                    planted.append(index)
                file.write(f"{index + 1},,,{now},{took + lost},200,0,,0,0,,50,0,0,0,\n")
                now += took + lost + 100
        return planted


def beats_and_members():
    """Returns the beats' periods, and the indexes of the runs that are on any of them."""
    periods = [period for period, _ in beats_in(report("--csv", "grouped.csv"))]
    return periods, {index for index, run in enumerate(runs_in("grouped.csv")) if run["beat"]}
