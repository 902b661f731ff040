# Stipend Rollout Lottery

An HTTP service that draws which villages start receiving a stipend in which wave.
