# Pig Passage Watch

Follows cleaning and inspection pigs along a pipeline, by polling its trackside signalers over HTTP.
