# What Do I Call Them

An HTTP service on Postgres that follows family links, and applies a community's own kinship rules to tell a learner how to address a relative.
