"""Gathers what a script's checks find wrong, so that one run reports all of it."""

import dataclasses
import sys


@dataclasses.dataclass(frozen=True)
class Faults:
    """The faults found so far, and the scene that any new one is in."""

    scene: str = ""
    found: list = dataclasses.field(default_factory=list)

    def within(self, scene):
        """Adds to the same list, under a longer name."""
        return Faults(f"{self.scene}{scene}: ", self.found)

    def expect(self, is_right, fault):
        if not is_right:
            self.found.append(self.scene + fault)


def run_checks(tab, checks, faults):
    """Gives what the checks find, each fault under the name of its check."""
    for check in checks:
        check(tab, faults.within(check.__name__))
    return faults.found


def exit_with(found):
    """Prints the faults, and fails if there are any."""
    sys.exit("\n".join(found) or None)
