# Snow Tube Sampling Line

A server that takes snow tube samples from hydrology crews over a line protocol.
