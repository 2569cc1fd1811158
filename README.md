# Tightening Results Ledger

An HTTP service on Postgres. Spindles file their tightening curves, and each curve is judged by the
acceptance window that was in force when its bolt was tightened.
