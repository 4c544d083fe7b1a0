# repipe

Runs a pipeline, and saves the streams between its stages so that the next run can pick up from one.
