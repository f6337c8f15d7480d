# Paying for Active Members

An HTTP service that works out which workspace members are billable each day, and settles the
difference against an annual contract every quarter.
