# Largest Packet That Fits

A UDP bulk server that finds the biggest packet a path will carry during a real download.
