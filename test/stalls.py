"""Removes a notice that only development builds print, which is the kind that scripts are given.

Such a build says where a task ran for over 100 ms. That depends on the machine's speed, and does
no harm here, since no other task is waiting. As a command, this copies its input without them.
"""

import re
import sys

NOTICE = re.compile(
    r"^A task has held its core for \d+ ms, .*\n(?:  .*\n|in a task whose parent is at\n)*"
    r"|^It kept that core for \d+ ms in all\.\n",
    re.MULTILINE,
)


def without_stall_notices(stderr):
    return NOTICE.sub("", stderr)


if __name__ == "__main__":
    sys.stdout.write(without_stall_notices(sys.stdin.read()))
