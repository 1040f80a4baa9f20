# Shared sequence diagram
A TCP server where engineers draw messages between services together, and see which events could race.
