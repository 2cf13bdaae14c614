#!/usr/bin/env python3
"""Tries the revisions of patchwork_revisions.py on charts that aren't large.

It stands apart only so that the two run side by side. As one script they'd take over a minute.
"""
from patchwork_revisions import check_each_side

check_each_side(300)
