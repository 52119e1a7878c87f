# Municipal code renumbering

An HTTP service that applies a meeting's adopted ordinances to the city code.
