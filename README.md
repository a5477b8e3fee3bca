# CTD Cast Processor

An HTTP service on Postgres that despikes and bin-averages ocean profile casts, and flags density
inversions.
