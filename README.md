# Midwife Call Swap Line

A TCP console where midwives hand off on-call hours, report nights spent working and find cover that
respects the practice's rest rules.
