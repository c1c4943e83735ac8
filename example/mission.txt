CONTACTS
2099-03-01T10:00:00Z 2099-03-01T10:10:00Z
2099-03-01T16:00:00Z 2099-03-01T16:10:00Z
END

LOAD
slots 12
recorder 100 used 10

instrument imager off
command imager power_on  off     standby lasts 10 bridge
command imager power_off standby off     lasts 10 bridge
command imager full_disk standby standby warm-up 300 lasts 600 records 20
command imager zoom_in   standby zoomed  lasts 30 bridge
command imager zoom_out  zoomed  standby lasts 30 bridge
command imager close_up  zoomed  zoomed  warm-up 120 lasts 60 records 10

instrument sounder off
command sounder power_on  off on  bridge
command sounder power_off on  off bridge
command sounder calibrate on  on  warm-up 600 lasts 300 records 5

instrument radio idle
command radio playback idle idle frees 100

# The running timetable
2099-03-01T08:00:00Z imager power_on
2099-03-01T09:30:00Z imager full_disk disk-0930
2099-03-01T10:05:00Z radio playback
2099-03-01T10:20:00Z sounder power_on
2099-03-01T10:30:00Z imager full_disk disk-1030
2099-03-01T11:30:00Z sounder calibrate calibration
2099-03-01T12:30:00Z imager full_disk disk-1230
protect calibration
END
