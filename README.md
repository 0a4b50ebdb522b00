# Why Playback Starts Slowly

An HTTP service on Postgres that finds which calls kept a viewer waiting for a video to start.
