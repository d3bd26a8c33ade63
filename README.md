# gammacounts
Stores a spectrometer's mostly tiny, occasionally enormous counts in little memory, and reads any channel without scanning.
