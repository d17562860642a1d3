# Years of Burial Space

An HTTP service on Postgres that keeps a cemetery's records, and estimates when each section will
run out of new graves.
