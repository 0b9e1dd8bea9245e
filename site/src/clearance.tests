// Other tests measure the real tray against this, and so would get looser if it grew.
expect tray_pixels == 53

expect tray_share(530) == 0.1 and tray_share(107) > 0.49 and tray_share(106) == 0
