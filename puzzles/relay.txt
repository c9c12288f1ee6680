# Entangle the two ends of a line, and measure the dots between them.
start:  Alice-Bob-Carol-Dave
target: Alice-Dave
