# Inherited Credentials Register

An HTTP service that finds credentials in snapshots of a project's files, groups their copies, and
tracks each one until former contractors can no longer use it.
