# Motorized Panorama Head

A TCP server that plays a motorized panorama head and its camera, for developing the app that
drives them.
