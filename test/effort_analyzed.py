#!/usr/bin/env python3
"""Limits what each download reads, once the table has been analyzed."""
import effort
from service import running, sql

with running() as (_, admin):
    effort.fill(admin)
    sql("analyze reading")
    effort.check_downloads(admin)
