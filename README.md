# First Alarm in the Flood

An HTTP service that condenses machine alarms into stoppages, learns which alarms merely follow
others, and ranks the likely first causes by lost time.
