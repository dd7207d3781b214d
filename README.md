# Cluster Fair Share Tree

An HTTP service on Postgres that ranks a cluster's waiting jobs by comparing use with entitlement at every level of a tree of groups.
