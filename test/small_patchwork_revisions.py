#!/usr/bin/env python3
"""Tries the revisions of patchwork_revisions.py on charts that aren't large."""
from patchwork_revisions import check_each_side

check_each_side(300)
