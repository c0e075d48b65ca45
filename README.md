# Blocked Task Repair Clocks

An HTTP service that sets deadlines for accessibility bugs by whether people can still finish essential tasks.
