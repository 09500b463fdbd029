# Notes

## Rules that must always hold
1. Every transmission belongs to exactly one run, or is reported as unlicensed.
2. No episode uses more runs than its license bought, and no run covers a transmission outside the
   license's dates, channels or episodes.
3. A free repeat never opens a repeat window of its own, and no run gets more free repeats than the
   contract gives.
4. Simultaneous channels count as the contract says.
5. No run is spent on a transmission that could be free, and nothing is called unlicensed while a
   license has room for it.
6. Streaming never continues past the license's end.
7. A schedule that passes the check makes nothing unlicensed when it airs.
