# Batches Along the Pipeline

An HTTP service on Postgres that derives where each fuel batch sits inside a pipeline, and predicts
when it will reach each terminal's valves.
