#!/usr/bin/env python3
"""Limits what each download reads, while Postgres's statistics are out of date."""
import effort
from service import running

with running() as (_, admin):
    effort.fill(admin)
    effort.check_downloads(admin)
