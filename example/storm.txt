SUBMIT storm
2099-03-01T08:00:00Z imager power_on
2099-03-01T10:00:00Z imager zoom_in
2099-03-01T10:35:00Z imager close_up storm-1
2099-03-01T11:00:00Z imager close_up storm-2
2099-03-01T12:00:00Z imager close_up storm-3
2099-03-01T12:10:00Z imager zoom_out
2099-03-01T12:30:00Z imager full_disk disk-1230
END
